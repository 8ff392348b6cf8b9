# Both skippers agree that Kestrel was ahead.
3: 142 357
