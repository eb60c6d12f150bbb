// What's typed in a field, and the click or key that comes next.
