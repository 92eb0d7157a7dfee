# lostmail

Simulated message channels whose endpoints can travel inside messages, with a collector for the
endpoints that get stranded in one another's unread queues.
