# idserver
A UDP server that issues batches of identifiers that sort by time.
