# Automatic transmission test stand

A TCP server that simulates a test stand for automatic transmissions. It takes one command on each
line, and `help` lists them.

    stet build
    tmp/main --listen 127.0.0.1:9000
