"""What the scripts in test/ share. It knows only what the built program prints, and shares no code with it."""
