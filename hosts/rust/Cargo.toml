[package]
name = "merge-notices"
version = "0.1.0"
edition = "2021"

[dependencies]
stet_notice_merger = { path = "../../dist/rust" }
