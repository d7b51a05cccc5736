article { --gap: .5rem }
article > *, .left-out p { margin: 0 }
.left-out, .mistakes { overflow-wrap: anywhere }
.changed { font-weight: 600 }
