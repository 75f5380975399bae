# A made-up online shop.
title: Northwind Shop, production

services: gateway, auth, config, event-bus, secrets
auth -> account-db, secrets
config -> secrets
gateway -> auth, storefront-web, storefront-mobile-bff, checkout-api, seller-portal, support-desk

# Storefront
services: storefront-web, storefront-mobile-bff, storefront-seo-render, storefront-image-proxy
services: storefront-banners, storefront-navigation, storefront-page-cache, storefront-cms
services: storefront-cms-db, storefront-preview
storefront-web -> storefront-mobile-bff, storefront-image-proxy, storefront-preview, storefront-page-cache, storefront-cms-db, auth
storefront-mobile-bff -> storefront-seo-render, storefront-navigation, storefront-cms, storefront-page-cache
storefront-seo-render -> storefront-banners
storefront-banners -> storefront-cms-db, config, event-bus, secrets
storefront-cms -> storefront-cms-db, config

# Catalog
services: catalog-api, catalog-db, catalog-importer, catalog-media
services: catalog-taxonomy, catalog-variants, catalog-cache, catalog-feed-export
services: catalog-brands, catalog-attributes
catalog-api -> catalog-importer, catalog-media, catalog-taxonomy, auth, config
catalog-importer -> catalog-variants, catalog-feed-export, catalog-db, catalog-cache
catalog-media -> catalog-brands, catalog-attributes
catalog-variants -> catalog-db, catalog-cache, config
catalog-brands -> catalog-db, catalog-cache

# Search
services: search-api, search-indexer, search-cluster, search-suggest
services: search-ranker, search-synonyms, search-spellcheck, search-facets
services: search-logs
search-api -> search-indexer, search-suggest, auth, event-bus
search-indexer -> search-ranker, search-facets, config
search-suggest -> search-synonyms, search-spellcheck, search-logs
search-ranker -> search-cluster
search-spellcheck -> secrets
search-facets -> search-cluster
search-logs -> config, event-bus, secrets

# Cart
services: cart-api, cart-db, cart-pricing, cart-merge
services: cart-wishlist, cart-reminders, cart-cache
cart-api -> cart-pricing, cart-merge, cart-reminders, auth
cart-pricing -> cart-db, cart-cache, config, secrets
cart-merge -> cart-wishlist, cart-cache
cart-wishlist -> cart-db, cart-cache
cart-reminders -> config

# Checkout
services: checkout-api, checkout-sessions, checkout-address, checkout-tax
services: checkout-saga, checkout-gift-wrap, checkout-db
checkout-api -> checkout-sessions, checkout-address, checkout-tax, checkout-gift-wrap, checkout-db, auth, event-bus
checkout-sessions -> checkout-saga
checkout-address -> config, event-bus
checkout-tax -> checkout-db
checkout-saga -> checkout-db
checkout-gift-wrap -> secrets

# Payment
services: payment-api, payment-ledger, payment-vault, payment-cards
services: payment-wallets, payment-refunds, payment-payouts, payment-webhooks
services: payment-db, payment-reconciler, payment-disputes
payment-api -> payment-ledger, payment-vault, payment-refunds, payment-reconciler, auth, config
payment-ledger -> payment-cards, payment-payouts, payment-webhooks, payment-disputes, event-bus
payment-vault -> payment-wallets, payment-db
payment-wallets -> event-bus
payment-refunds -> payment-db
payment-webhooks -> config
payment-disputes -> payment-db
contact: payment-api, payment-ledger, payment-vault, payment-cards -> Payments on-call, ext. 4411
contact: payment-wallets, payment-refunds, payment-payouts -> Payments on-call, ext. 4411
contact: payment-webhooks, payment-db, payment-reconciler -> Payments on-call, ext. 4411
contact: payment-disputes -> Payments on-call, ext. 4411

# Fraud
services: fraud-api, fraud-rules, fraud-scorer, fraud-features
services: fraud-review-ui, fraud-db, fraud-device-id
fraud-api -> fraud-rules, fraud-features, fraud-review-ui, fraud-device-id, fraud-db, auth, secrets
fraud-rules -> fraud-scorer, fraud-db, event-bus
fraud-review-ui -> config, event-bus

# Order
services: order-api, order-db, order-history, order-events
services: order-returns, order-invoices, order-exports, order-status
services: order-archive
order-api -> order-history, order-invoices, order-status, order-archive, order-db, auth
order-history -> order-events, order-exports
order-events -> order-returns
order-returns -> order-db, config
order-invoices -> secrets
order-exports -> config
order-status -> order-db
order-archive -> event-bus

# Stock
services: stock-api, stock-db, stock-reserve, stock-forecast
services: stock-sync, stock-alerts, stock-counts, stock-suppliers
services: stock-purchasing
stock-api -> stock-reserve, stock-forecast, stock-alerts, stock-counts, stock-db, auth
stock-reserve -> stock-suppliers, stock-purchasing
stock-forecast -> stock-sync
stock-counts -> stock-db
stock-suppliers -> event-bus

# Depot
services: depot-api, depot-picking, depot-packing, depot-robots
services: depot-scanners, depot-slots, depot-db, depot-docks
services: depot-labels
depot-api -> depot-picking, depot-scanners, depot-docks, auth
depot-picking -> depot-packing, depot-robots, depot-slots
depot-packing -> depot-labels, depot-db
depot-robots -> event-bus
depot-scanners -> config
depot-slots -> depot-db, event-bus
depot-docks -> config

# Ship
services: ship-api, ship-rates, ship-carriers, ship-tracking
services: ship-customs, ship-lockers, ship-db, ship-eta
services: ship-routes
ship-api -> ship-rates, ship-lockers, ship-eta, auth
ship-rates -> ship-carriers, ship-routes
ship-carriers -> ship-tracking, ship-customs
ship-customs -> ship-db
ship-lockers -> ship-db, event-bus
ship-routes -> event-bus

# Account
services: account-api, account-db, account-profile, account-consent
services: account-erasure, account-sessions, account-mfa, account-signup
account-api -> account-profile, account-consent, account-erasure, account-sessions, account-mfa, account-signup, account-db, auth
account-profile -> event-bus
account-erasure -> account-db
account-mfa -> account-db

# Notify
services: notify-api, notify-email, notify-sms, notify-push
services: notify-templates, notify-queue, notify-bounces, notify-prefs
notify-api -> notify-email, notify-bounces, notify-prefs, auth
notify-email -> notify-sms, notify-templates, config
notify-sms -> notify-push
notify-templates -> notify-queue, config
notify-bounces -> notify-queue
notify-prefs -> event-bus

# Promo
services: promo-api, promo-coupons, promo-db, promo-campaigns
services: promo-loyalty, promo-points, promo-referrals
promo-api -> promo-coupons, promo-points, promo-referrals, auth, config
promo-coupons -> promo-campaigns, promo-loyalty, promo-db
promo-campaigns -> promo-db
promo-loyalty -> promo-db, config, event-bus
promo-points -> event-bus

# Review
services: review-api, review-db, review-moderate, review-photos
services: review-ratings, review-questions
review-api -> review-moderate, review-photos, review-questions, review-db, auth, secrets
review-moderate -> event-bus
review-photos -> review-ratings, config, secrets
review-ratings -> review-db
review-questions -> review-db

# Recs
services: recs-api, recs-trainer, recs-features, recs-models
services: recs-similar, recs-trending, recs-clicks
recs-api -> recs-trainer, recs-features, recs-trending, auth, config
recs-trainer -> recs-similar
recs-features -> recs-models, recs-clicks, event-bus
recs-similar -> config
recs-clicks -> event-bus, secrets

# Support
services: support-desk, support-chat, support-tickets, support-db
services: support-macros, support-phone, support-surveys, support-bot
support-desk -> support-chat, support-tickets, auth
support-chat -> support-phone, support-bot, config
support-tickets -> support-macros, support-surveys, event-bus
support-macros -> support-db, config
support-phone -> support-db, secrets
support-surveys -> event-bus
support-bot -> support-db

# Seller
services: seller-portal, seller-api, seller-db, seller-listings
services: seller-fees, seller-onboard, seller-reports, seller-payouts
seller-portal -> seller-api, seller-listings, seller-reports, seller-db, auth
seller-api -> seller-fees, seller-onboard, event-bus
seller-listings -> seller-payouts, config, event-bus
seller-onboard -> seller-db
seller-reports -> seller-db

# Data
services: data-ingest, data-stream, data-lake, data-etl
services: data-warehouse, data-reports, data-quality, data-catalog
data-ingest -> data-stream, data-etl, data-reports, data-quality, data-catalog, data-lake, auth
data-stream -> data-warehouse, config
data-reports -> data-lake, event-bus
data-quality -> data-lake

# Finance
services: finance-books, finance-vat, finance-billing, finance-budgets
services: finance-audit, finance-db, finance-fx-rates
finance-books -> finance-vat, finance-audit, auth
finance-vat -> finance-billing, finance-fx-rates
finance-billing -> finance-budgets, finance-db
finance-audit -> config
finance-fx-rates -> finance-db, config

# Between teams
storefront-web -> catalog-api, search-api, cart-api, recs-api, review-api
storefront-mobile-bff -> catalog-api, search-api, cart-api, order-history
cart-pricing -> promo-api, catalog-api
checkout-api -> cart-api
checkout-saga -> payment-api, order-api, stock-reserve
checkout-address -> ship-rates
payment-api -> fraud-api
payment-ledger -> finance-books
payment-refunds -> order-returns
order-events -> depot-api, data-ingest, notify-api
order-invoices -> finance-vat
checkout-tax -> finance-vat
depot-labels -> ship-carriers
depot-api -> stock-api
ship-tracking -> order-status, notify-api
search-indexer -> catalog-api, stock-api
recs-trainer -> data-lake
recs-clicks -> data-ingest
search-logs -> data-ingest
support-desk -> order-api, account-api, payment-refunds
seller-listings -> catalog-importer
seller-payouts -> payment-payouts
seller-fees -> finance-billing
account-signup -> notify-api, fraud-device-id
cart-reminders -> notify-api
promo-campaigns -> notify-api
account-erasure -> order-archive, review-db, data-lake
review-api -> order-history
fraud-features -> data-stream
stock-purchasing -> finance-budgets
notify-prefs -> account-consent

# These are looked up together during an outage.
together: checkout-saga, payment-api, payment-ledger
together: auth, account-db, account-sessions
