# Brief spoken household updates

A TCP broker that words each household event as briefly as each listener can understand it.

    stet build
    tmp/main --listen 127.0.0.1:7070 --data data
