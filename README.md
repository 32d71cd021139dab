# Taking Over the Pager

An HTTP service that reviews a team's request for operational support, by calculating whether its
dependencies can sustain the availability that it promises.

    stet build
    tmp/main
