# Frugal First Seeder

A TCP server that introduces a file to a swarm of peers. SPEC.md says what it's for.
