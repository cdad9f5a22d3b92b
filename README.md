# The Fish You Didn't Want

A season-planning game for the terminal. Five Norwegian boats share their catch allowances, and the accidental catch of one scarce species can keep them all in port.
