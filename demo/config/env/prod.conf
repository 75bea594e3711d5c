include ../base.conf
port = 8080
debug = false
log.sinks = [syslog]
