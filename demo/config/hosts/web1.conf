include ../env/prod.conf
port = 8081  # The proxy has 8080 on this host.
admins += [ann, bo]
