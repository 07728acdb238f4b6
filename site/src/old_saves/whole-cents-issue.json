{"title":"Twists & Clues","lineup":{"pieces":[{"id":1,"kind":"jumbo_crossword"},{"id":2,"kind":"garden_maze"},{"id":3,"kind":"mini_crossword"},{"id":4,"kind":"quarter_ad"},{"id":5,"kind":"giant_maze"},{"id":6,"kind":"classic_crossword"},{"id":7,"kind":"pocket_maze"},{"id":8,"kind":"pocket_maze"},{"id":9,"kind":"full_ad"},{"id":10,"kind":"garden_maze"},{"id":11,"kind":"classic_crossword"},{"id":12,"kind":"mini_crossword"},{"id":13,"kind":"pocket_maze"},{"id":14,"kind":"half_ad"},{"id":15,"kind":"jumbo_crossword"},{"id":16,"kind":"garden_maze"},{"id":17,"kind":"quarter_ad"},{"id":18,"kind":"mini_crossword"},{"id":19,"kind":"classic_crossword"},{"id":20,"kind":"garden_maze"},{"id":21,"kind":"giant_maze"},{"id":22,"kind":"half_ad"},{"id":23,"kind":"classic_crossword"},{"id":24,"kind":"pocket_maze"},{"id":25,"kind":"mini_crossword"},{"id":26,"kind":"quarter_ad"},{"id":27,"kind":"pocket_maze"},{"id":28,"kind":"garden_maze"}],"next_id":29},"job":{"order":{"posted_copies":801,"shop_copies":203,"trim":"regular","grammage":90,"inks":"spot"},"printer":{"of_32":{"is_offered":true,"setup_sheets":410,"folding":31.50},"of_16":{"is_offered":true,"setup_sheets":300,"folding":20.00},"of_8":{"is_offered":true,"setup_sheets":200,"folding":14.00},"of_4":{"is_offered":true,"setup_sheets":150,"folding":10.00},"plate":12.34,"paper_per_kg":1.37,"spoilage":7,"press":41.25,"stapling":46.50,"gluing":141.75,"max_stapled_pages":48},"post":{"first_grams":25,"first_price":0.57,"step_grams":15,"step_price":0.13,"wrapper_grams":9}},"ad_page_price":333.33}
