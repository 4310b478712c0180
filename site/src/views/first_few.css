.rest { justify-self: start; font-size: 0.8125rem; }
