h2:focus { outline: none }
li span { white-space: normal; overflow-wrap: anywhere }
