/* The buttons are below the comparison, and shouldn't be a long way down. */
.revision { --comparison-height: 22rem; margin-top: 1.5rem }
