#!/bin/sh
# Removes an admin through the built server, while 2,000 invitations wait.
PYTHONPATH=$(dirname "$0") exec python3 -B - <<'PYTHON'
from built_server import running

INVITATIONS = 2000

with running() as server:
    admin = server.signed_in("admin")
    server.invited(admin, "leaver", role="admin")
    leaver = admin("people/list")[-1]["id"]
    for number in range(INVITATIONS):
        admin("people/invite", name="Guest", email=f"g{number}@example.com", role="staff")
    assert len(admin("people/set_disabled", id=leaver, is_disabled=True)) == INVITATIONS
PYTHON
