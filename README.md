# Recall before record date

A library for Rust that finds the latest day to recall lent shares for a proxy vote.
