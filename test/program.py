"""Starts the built program, for the scripts beside this."""
import os
import subprocess

ADMIN = "the-admin-token-of-these-scripts"


def start(**settings):
    server = subprocess.Popen(
        [os.environ["PROGRAM"]],
        env={**os.environ, "ADMIN_TOKEN": ADMIN, **settings},
        stdout=subprocess.PIPE,
        stderr=open("server.log", "ab"),
    )
    assert server.stdout.readline(), "the server didn't start"
    return server
