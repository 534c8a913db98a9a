.room-name { font-weight: 600; overflow-wrap: anywhere }
