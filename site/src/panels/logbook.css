.logbook { width: 45rem }
