
706566342 11532 7 3 10633

