/* The look's `list` would cut each of these to one line. */
.my-changes small { display: block; white-space: normal; overflow-wrap: anywhere }
