/* A long list of features wraps, and leaves room for the link. */
.disagreement .findings { display: grid; flex: none; width: 50%; margin: 0; text-align: end; overflow-wrap: anywhere }
