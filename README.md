# Session Replay Divergence Checker

An HTTP service that replays a service's recorded upstream exchanges against a live upstream, and
reports the first divergence.
