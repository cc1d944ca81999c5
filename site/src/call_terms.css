.lapse-time { overflow-wrap: anywhere }
