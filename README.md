# Boroughs of One City

A shared city game, served over HTTP. Each player zones one borough, and residents choose homes, jobs and congested roads across all of them.
