.logbook { width: 40rem }
