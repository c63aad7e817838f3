# Sequins Sent Home

An HTTP service that follows costume materials out to home sewers and back as finished pieces, and
moves unfinished work before the parade. It keeps its data in Postgres.
