# Best Offers for a Book

An HTTP service that compares publishers' sealed offers for a book across possible sales, and runs the previous publisher's right to top the winner.

    stet build
    tmp/main    # serves http://127.0.0.1:8080, and keeps its data in data/
