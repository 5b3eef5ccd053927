# Pack sizes from titles
A TCP server that turns Turkish product titles into tidy listings with comparable unit prices.
