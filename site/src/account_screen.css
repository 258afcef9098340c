.own-name { overflow-wrap: anywhere }
