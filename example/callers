# name, role, token. These tokens are public, so make your own for real use.
lobby 0 demo-token-for-lobby
timer 1 demo-token-for-timer
ann   2 demo-token-for-ann
bob   2 demo-token-for-bob
mast  3 demo-token-for-mast
cleo  4 demo-token-for-cleo
