# Neutrino Data Unblinding

An HTTP service that approves physicists' analysis plans before they see the real data, and records
exactly which detector runs each plan has been allowed to open.
