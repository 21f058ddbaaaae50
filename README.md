# Pooled team quotas

An HTTP service that divides a company's monthly pool of processing units among its departments and
their teams.
