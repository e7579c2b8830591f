K™’6ùpou¶ÁD8ã9v ã·÷K|±Z§.›®`u¤