"""What the scripts in test/ share. Each of those is a test, and nothing in this folder is."""
