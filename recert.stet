// Works out a household's yearly income for a housing recertification.

pub module
