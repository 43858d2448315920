#amendments { scroll-margin-top: 1rem }
