# Radio telescope receiver tuner

A TCP server that plays the receiver of a dish in the Karoo.

    stet build
    tmp/main --listen 127.0.0.1:7147
