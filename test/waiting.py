# What the scripts share for making requests wait, and for seeing that they do.
import contextlib
import select
import subprocess
import time

from client import psql_command, sql

RUNNING = """
    select count(*) from pg_stat_activity
    where datname = current_database() and state = 'active' and pid <> pg_backend_pid()
"""
LOCKED_OUT = RUNNING + "and wait_event_type = 'Lock'"


def let_them_start():
    while sql(RUNNING) == "0":
        time.sleep(0.02)
    time.sleep(0.5)


def are_all_waiting(connections):
    return select.select([each.sock for each in connections], [], [], 0)[0] == []


@contextlib.contextmanager
def holding(lock):
    with subprocess.Popen(psql_command(), stdin=subprocess.PIPE, stdout=subprocess.PIPE, text=True) as psql:
        print(f"begin; {lock}; select 'locked';", file=psql.stdin, flush=True)
        assert psql.stdout.readline() == "locked\n"
        yield
