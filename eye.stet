// A simulated observer for testing eye-tracking software.
