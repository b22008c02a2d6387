[package]
name = "case_tool"
version = "0.1.0"
edition = "2021"

[dependencies]
stet_recert = { path = "../../dist/rust" }
