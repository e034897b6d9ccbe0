# Thin Signal Catalog Sync

An HTTP service that chooses which catalog changes fit into a sales agent's brief connection.
