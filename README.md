# Batch Handoff Ledger
A TCP server that hands batches from producers to consumers. SPEC.md describes it.
