# Aid Notice Text Outbox

A TCP server that sends appointment notices as text messages. SPEC.md describes it.
