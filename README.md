# laneclocks

Vector clocks stored as small offsets packed into words, so that replicas can compare and merge their histories many counters at a time.
