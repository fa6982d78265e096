# Harbor Mooring Chart

An HTTP service for a shared mooring chart. SPEC.md says what it's for.
