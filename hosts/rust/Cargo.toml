[package]
name = "case-tool"
version = "0.1.0"
edition = "2021"

[dependencies]
stet_holdings = { path = "../../dist/rust" }
