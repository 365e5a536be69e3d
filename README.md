# Combining car design proposals
A design studio's HTTP service, on Postgres, which assembles a new proposal from parts of rival ones. SPEC.md has the brief.
