# The Collie Decides

A dog agility game for a line-by-line TCP client.

    stet build
    tmp/main --listen 127.0.0.1:9000
