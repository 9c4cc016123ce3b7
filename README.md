# Overload Permit Desk

An HTTP service, on Postgres, where operators request temporary overload permits for transformers and engineers approve them.
