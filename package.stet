stet 55

// The caller chooses the household's folder. Nothing may be written, run or connected to.
limits
  may read anything
  only folder may use files
