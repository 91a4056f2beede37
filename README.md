# Weighing Report Service

An HTTP service, on Postgres, for three-point aircraft weighings. SPEC.md describes it.
