.sender { white-space: normal; overflow-wrap: anywhere }
