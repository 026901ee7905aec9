# Trip expense settlement

An HTTP service on Postgres that matches expense claims to travel approvals and company card charges, and works out who owes whom after each trip.
