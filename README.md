# Seeds in the Flask

A territory contest between growing crystals, served over TCP to any line-by-line client.
