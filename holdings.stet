// Traces who owns a business through layers of companies, which may own each other in circles.
