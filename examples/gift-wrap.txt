# A new service for the shop. Give these lines together with those of shop.txt.
services: gift-wrap
gift-wrap -> cart-api, auth
