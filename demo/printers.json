{ "printers": { "lobby": "http://127.0.0.1:9100" } }
