# Hospital Downtime Impact Check

An HTTP service that judges planned computer outages against stored dependencies.
