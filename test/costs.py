"""Measures what requests cost the server, and compares those costs."""
import ctypes
import time


def cpu_seconds(server):
    """The server's own CPU time, which a busy machine disturbs less than a reply's delay."""
    clock = ctypes.c_int()
    assert ctypes.CDLL(None).clock_getcpuclockid(server.pid, ctypes.byref(clock)) == 0
    return time.clock_gettime(clock.value)


def cost(server, call, *arguments, **fields):
    began = cpu_seconds(server)
    call(*arguments, **fields)
    return cpu_seconds(server) - began


def expect_no_slower(before, after, slack=0.005):
    """Allows for noise: a request may cost three times what it did, and `slack` seconds more."""
    slower = [
        f"{request} went from {before[request]:.4f} s to {seconds:.4f} s"
        for request, seconds in after.items()
        if seconds > 3 * before[request] + slack
    ]
    assert not slower, "\n".join(slower)
