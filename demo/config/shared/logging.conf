log.level = info
log.sinks += [stderr]
