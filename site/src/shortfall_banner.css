.shortfall p { margin: 0; overflow-wrap: anywhere }
.shortfall .row { margin-top: .6rem }
