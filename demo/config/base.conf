# What every service starts from.
port = 80
debug = true
admins = [root]
include shared/logging.conf
