[package]
name = "portfolio"
version = "0.1.0"
edition = "2021"

[dependencies]
stet_recall = { path = "../../dist/rust" }
